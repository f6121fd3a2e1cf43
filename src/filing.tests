import ./samples { campaign_of }

test "a keyword gets the exact gaps that it matches and all the others, in their order" {
  rival = "A; phrase red; phrase blue; phrase green; exclude exact blue hats; exclude phrase free; "
    + "exclude exact red blue; exclude exact hats; exclude any-order jobs; exclude exact red hats"
  groups = campaign_of(["Other; phrase hats", rival]).groups
  filing = Filing(groups[1].exclusions, 1, Router(groups))
  expect List.filled_by(3, keyword => filing.under(keyword).list())
    == [[1, 2, 4, 5], [0, 1, 2, 4], [1, 4]]
}
