// Saves a dance's card in cards/.
import io

pub fn path(dance_name: Str) -> Path { "cards/{dance_name}.txt" }

// Saves a card in place of any earlier one.
pub fn save(dance_name: Str, card: Str) {
  claim never uses files except [io.make_folders, io.save]
  claim before io.save(_, saved, _) { saved == card.bytes }
  claim if succeeds { io.save returned _ }

  io.make_folders("cards")
  io.save(path(dance_name), card)
}
