import ./samples { box }

test "a hint gives each reason that the other stitches fail" {
  deduction = Deduction { link: Link { from: 0, to: 3 }, reason: :only_way_out }
  expect notice(box(3), :hint(:forced(deduction, [:full_square, :early_loop])))
    == "The bead at C1 has only one ring that it can go to. Any other would overfill a square or close a loop early."
  expect notice(box(3), :hint(:forced(deduction, [])))
    .ends_with("Nothing else is free and in reach.")
}
