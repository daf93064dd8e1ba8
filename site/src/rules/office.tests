test "office words come off both ends, however many there are" {
  expect unwrap("ATTN: Attention, Al Ng, M.D./Ph. D. (Esq.)")
    == Wrapped { before: ["attn", "attention"], core: "Al Ng", after: ["m d", "ph d", "esq"] }
  expect unwrap("Ng, Al M. D.D.S.") == Wrapped { core: "Ng, Al M", after: ["d d s"] }
}

test "nothing else does, and nor does a whole line or a second person" {
  line = each("Al Ng.", "Attn:", "M.D.", "Md Ng", "Al Ahmd", "Al Ng Attn", "Al Ng & M. D.", "")
  expect unwrap(line) == Wrapped { core: line } and forms(line) == [line]
  expect unwrap(each("Al Ng or Md", "Al Ng c/o M. D.")).after.is_empty()
}

test "a line's forms have each way to take them off" {
  expect forms("Attn: Al, MD").sorted() == ["Al", "Al md", "Attn: Al, MD", "attn Al", "attn Al md"]
  expect unwrap("Attn Al DDS Esq MD").keeping(["Esq"]) == ["Al dds esq"]
  expect words_in(Names { first: "Attention", last: "Ahmd Ph.D." }) == ["Attention", "PhD"]
}

test "they come off a business's key too" {
  expect unwrap_closed_up("attnattentionalngmdphd") == "alng" and unwrap_closed_up("mdng") == "mdng"
}
