// The texts and the work on them, which are saved in the browser.
import json { Json }
import storage
import ../rules/aligning { Lengths }
import ../rules/book { Book }
import ../rules/pairing { Pairing }
import ../rules/pasted_proofs
import ../rules/prose { Prose }
import ../sample/story

pub data Texts { title: Text, original: Text, proofs: Text }
Texts is Json

const sample = Texts { title: story.title, original: story.original, proofs: story.proofs }

live saved_texts = storage.slot("texts", sample, area: :unsent)

pub live texts = @saved_texts.value
pub live original = Frozen.of(Prose.parse(@texts.original))

pub live proofs = Frozen.of(pasted_proofs.parse(@texts.proofs) catch _ {
  panic("only proofs that can be read are saved")
})

pub live lengths = Lengths.of(@original.value, @proofs.prose)
pub live book = Book { original: @original, proofs: @proofs, pairing: Pairing.guess(@lengths) }
