test "a label's reserved and printed widths agree on digits, and differ on letters" {
  (text, reserved, printed) =
    each(("109", 16.68, 16.68), ("MI", 14.0, 11.11), ("a, b", 15.56, 19.46))
  label = Label { text, at: V2.zero(), height: 10 }
  expect label.reserved_width().is_near(reserved, 1e-9)
  expect label.printed_box().span().x.is_near(printed, 1e-9)
}
