import ../masker { Counts }
import ./helpers { counted, masked }

test "a card or a shaped token may start straight after a spelled quote" {
  text = `\x224012888888881881\x22,\u00225555555555554444\u0022,\x22ghp_a1B2c3D4e5F6g7H8i9J0\x22`
  expect masked(text + "\n") == `\x22█\x22,\u0022█\u0022,\x22█\x22` + "\n"
  expect counted(text + "\n") == Counts { cards: 2, shaped_tokens: 1 }
}
