import ./samples { box }

test "a hint gives each reason that the other stitches fail" {
  deduction = Deduction { link: Link { from: 0, to: 3 }, reason: :only_way_out }
  square = Square { corner: Hole { column: 0, row: 0 } }
  obstacles: List<Obstacle> = [:early_loop([0]), :full_square(square), :early_loop([2, 0])]
  rivals = obstacles.map(obstacle => Rival { link: Link { from: 0, to: 2 }, obstacle })
  expect notice(Sewing(box(3)), :hint(:forced(deduction, rivals), none))
    == "The bead at C1 has only one ring that it can go to. Any other would overfill a square or close a loop early."
  expect notice(Sewing(box(3)), :hint(:forced(deduction, []), none))
    .ends_with("Nothing else is free and in reach.")
}
