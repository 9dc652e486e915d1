fn rules(texts: [Str]) -> Rules {
  Rules { rules: texts.map(text => Rule.read(text) else panic("that's a rule")) }
}

test "a rule reads back as it's written" {
  text = each("*:greeting:defer", "a.example:end:hang_up:2")
  expect Rule.read(text) is some(rule) and "{rule}" == text
}

test "a mistyped rule is refused" {
  expect Rule.read(each("*:end", "*:start:defer", "*:end:sulk", "*:end:defer:-1")) is none
}

test "the first rule that matches decides, until it's used up" {
  var behavior = rules(["Ann@a.example:data:defer:1", "a.example:data:refuse"])
  expect behavior.action_at(:recipient, "ann@a.example") == :accept
  expect behavior.action_at(:data, "bo@a.example") == :refuse
  expect behavior.action_at(:data, "ann@b.example") == :accept
  expect behavior.action_at(:data, "ann@a.example") == :defer
  expect behavior.action_at(:data, "ann@a.example") == :refuse
}
