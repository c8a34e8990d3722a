const style_sheet: [u8] = embed "../../style.css"

test "the style sheet gives each verdict the canvas's color" {
  verdict = each(Verdict.all)
  color = ink_for(verdict)
  hex = color.rgb.words().list().filter_map(it => it.to_int()).map(it => it.hex(2)).join("")
  expect style_sheet.contains("--{color.name}: #{hex};")
  expect style_sheet.contains(".{verdict.name} \{ --tone: var(--{color.name}) }")
}
