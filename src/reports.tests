test "a tie is a shared win" {
  ann = Standing { name: "ann", color: :rust, territory: 7, effort: 0 }
  bo = Standing { ..ann, name: "bo" }
  cy = Standing { ..ann, name: "cy", territory: 6 }
  expect verdict([ann, cy]) == "The winner is ann, with 7 spots."
  expect verdict([ann, bo, cy]) == "The winners are ann and bo, with 7 spots."
}
