import icons { Icon }
import widgets/dialog
import widgets/tooltips
import ./request
import ./views/steps { Steps }
import ./views/welcome { Welcome }

claim before request.erase() { dialog.confirm returned true }

action start_over() {
  skip if running

  detail = "This erases every name, address and choice on the form."
  if await dialog.confirm("Start over?", detail, accept: "Erase it all", is_destructive: true) {
    request.erase()
  }
}

action try_example() {
  skip if running

  if not request.is_blank {
    detail = "It replaces what you've typed."
    if not await dialog.confirm("Load the example?", detail, accept: "Load it") { return }
  }

  request.load_example()
}

view Page() {
  <div class="airmail screen-only"></div>
  <div class="page">
    <header class="masthead screen-only">
      <span class="emblem"><Icon name={icons.mailbox}/></span>
      <hgroup>
        <h1>"Mail Forwarding Request"</h1>
        <p>"For households where only some are moving"</p>
      </hgroup>
      if not request.is_blank {
        <button class="ghost" on.click={start_over()}>"Start over"</button>
      }
    </header>
    <main>
      if request.family.people.is_empty() { <Welcome on.example={try_example()}/> }
      <Steps/>
    </main>
    <footer class="muted screen-only">
      "Nothing is sent anywhere. What you type is kept only in this tab."
    </footer>
  </div>
  <dialog.ConfirmDialog/>
  <tooltips.Tooltips/>
}
