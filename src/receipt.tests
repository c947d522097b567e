const pats = Answer { basic: 12.34, standard: 0, premium: 1_000_000 }

fn cookie(prospect: Str, sent: Answer) -> Text {
  "{cookie_name(prospect)}={encode(prospect, sent)}"
}

test "each prospect's receipt is found among other cookies" (one: Answer, other: Answer) {
  not_utf8: List<u8> = [0xff]
  cookies = concat(["theme=", not_utf8, "; {cookie("pat", one)}; bare;{cookie("quinn", other)}"])
  expect find("pat", cookies) == one and find("quinn", cookies) == other
  expect find("rae", cookies) is none and find("pat", "") is none
}

test "a receipt is ignored if it's cut short, added to or changed anywhere" {
  whole = cookie("pat", pats)
  for at in 0..whole.size {
    expect find("pat", whole[..at]) is none
    for bit in 0..8 {
      var changed = copy whole.bytes
      changed[at] ^= u8(1) << bit
      expect find("pat", changed) is none
    }
  }

  expect find("pat", whole + each("0", ":", ":1.00")) is none
}

test "another invitation's receipt is ignored, even under this one's name" {
  expect find("pat", "{cookie_name("pat")}={encode("quinn", pats)}") is none
}

test "two receipts for one invitation are both ignored" (other: Answer) {
  expect find("pat", "{cookie("pat", other)}; {cookie("pat", pats)}") is none
}

test "a made-up receipt is ignored" (value: List<u8>) {
  expect find("pat", concat(["{cookie_name("pat")}=", value])) is none
}
