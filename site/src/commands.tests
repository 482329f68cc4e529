// A page test can't choose a keyboard's layout, so these give the events that each would send.
fn typing(key: Str, code: Str) -> Shortcut? { shortcut_for(KeyEvent { key, code }) }

test "P pauses on a Cyrillic layout" { expect typing("з", "KeyP") == :pause }

test "on Dvorak, the key in R's place types a P, and so it pauses" {
  expect typing("p", "KeyR") == :pause
}

test "where letters aren't Latin, the shortcuts go by place" {
  // What the keys in the places of P, R, M and Q type.
  [p, r, m, q] = each(
    ["з", "к", "ь", "й"],         // Russian
    ["З", "К", "Ь", "Й"],         // Russian, with Caps Lock
    ["π", "ρ", "μ", ";"],         // Greek
    ["פ", "ר", "צ", "/"],         // Hebrew
    ["ح", "ق", "ة", "ض"],         // Arabic
    ["ย", "พ", "ท", "ๆ"],         // Thai
    ["ज", "ी", "स", "\u{094c}"],  // Hindi, where a vowel is a mark
    ["პ", "რ", "მ", "ქ"],         // Georgian
  )

  expect typing(p, "KeyP") == :pause
    and typing(r, "KeyR") == :restart
    and typing(m, "KeyM") == :mute
  expect typing(q, "KeyQ") is none and typing(p, "Semicolon") is none
}

test "a Latin letter, a sign or a dead key never goes by place" {
  code = each("KeyP", "KeyR", "KeyM", "Semicolon")
  expect typing("p", code) == :pause
    and typing("r", code) == :restart
    and typing("m", code) == :mute
  expect typing(each("l", "é", "ı", "ğ", "ơ", "ệ", ",", "µ", "Dead", "Process", ""), code) is none
}

test "with Ctrl, Alt or Meta, a key is left to the browser on any layout" {
  event = KeyEvent { key: each("r", "к"), code: "KeyR" }
  expect shortcut_for(KeyEvent { ..event, ctrl: true }) is none
  expect shortcut_for(KeyEvent { ..event, alt: true }) is none
  expect shortcut_for(KeyEvent { ..event, meta: true }) is none
}
