// A page test can't choose a keyboard's layout, so these give the events that each would send.
fn typing(key: Str, code: Str) -> Shortcut? { shortcut_for(KeyEvent { key, code }) }

test "P pauses on a Cyrillic layout" { expect typing("з", "KeyP") == :pause }

test "on Dvorak, the key in R's place types a P, and so it pauses" {
  expect typing("p", "KeyR") == :pause
}
