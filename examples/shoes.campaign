campaign Shoe shop
limit 40
exclude any-order free

list colour = red, black, navy blue
list sport = running, trail

group Coloured sports shoes
  priority 3
  any-order {colour} {sport} shoes
  exact red running shoes

group Sports shoes
  priority 2
  any-order {sport} shoes

group Sale
  priority 2
  phrase {cheap|discount} shoes

group All shoes
  priority 1
  any-order shoes

search red running shoes
search shoes for trail running
search free shoes
