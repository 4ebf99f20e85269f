// Typing the phrase, the key and the tempo, and the mistakes that can be made there.
import server/scenarios
import ./keyboard { pasted }
import ./program { on_machine, qudi_with, screen_after, start }

test "an invisible character in a pasted phrase is named by its code" with scenarios {
  on_machine(() => {
    screen = screen_after(start(qudi_with("")), pasted("5 \u{200b}6"))
    expect screen.contains("At character 3,") and not screen.contains("Qudi")
    expect screen.contains("U+200B")
  })
}
