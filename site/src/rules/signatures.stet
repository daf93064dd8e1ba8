// Who signs the application, and what they agree to.
import ./envelope { Envelope }
import ./person { Person }

// `given_up` has the lines that could be this person's, and were chosen to go with someone else.
pub data Signature { given_up: List<Text>, is_by_guardian: Bool }

// Returns none for someone who needn't sign.
pub fn signature_of(who: Person, letters: [Envelope]) -> Signature? {
  claim (result is not none)
    == (who.is_leaving() or any letter in letters { letter.is_given_up_by(who.id) })
  claim if result is some(signature) { signature.is_by_guardian == who.is_child }
  claim if result is some(signature) {
    every line: Text {
      signature.given_up.has(line)
        == any letter in letters { letter.line == line and letter.is_given_up_by(who.id) }
    }
  }

  given_up = letters.filter(letter => letter.is_given_up_by(who.id)).map(letter => letter.line)
  if given_up.is_empty() and not who.is_leaving() { return none }
  Signature { given_up, is_by_guardian: who.is_child }
}
