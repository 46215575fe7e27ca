// What a `memory` that an earlier version saved still says.
import ./tower { Tower, config_with }

// For 11 minutes, a has given 19 to 22 with an offset of -2, and b has given 17 to 20. Both have
// stayed there. c has just been caught going round 11, 17, 13, 19 and 15.
const busy_memory = """
  6Ppbo9oZG72CcxzdaaEE3zA6XsnesvJEd2luZOIAAAAAAAAkQKMINQPfMBcyB0cVR9BJPrap/RsAzVYnQWGKNgNYGy8nZ1Ee
  ocnIrstj7BnybfeGAAByXYRqxXlej7KuAoJEFK1ChsYNj0KUkcKqd973/uAYH8F2a8Ey4UIyMkAeAE3vTxdlBh+f1R1oiwxi
  9YIzitrhHgBN708XZQYbAM1WJwGFYRqUkU2aYeb3/hsAHE4OwXZrwTLhQjIwAcF2a8Ey4UIyMh+f1R1oiwxi9RsAHE4OGwAc
  Tg4AicYk5zG7NFU+c1+VhtiMq+F//BsADicHGwCkk9bgguaeAsfBdmvBMuFBMcF2a8Ey4UItMhsARsMj4OADAACEp0h4TB+7
  s/wAwF5pAACBniLqCgCHkwMAh5MDAIeTAwCHkwMAh5MDAIeTAwCHkwMAh5MDAIeTAwCHkwOFByi8Zx97vMdj7OAH4ACkBbxn
  L5aFtRO49/4AGwCHkwMbAIeTAwAfh8on+jD9vXwAGwAOJwcbAA4nBwAfnik/1hzfEyYAGwCVugobAJW6CgAfl4JteRigHLoA
  GwAcTg4bABxODgAfn9UdaIsMYvXqAwAOJwcAlboKABxODhsAzVYnAOAfn9UdaIsMYvXghvkagyyPQpSR9KnCquAAQW5BdgFg
  QWEbAM1WJ0FiijYDWBsvJ2dRHqHJyK7LY+wZ8m33hgAAcl2EasV5Xo+yrgKCRBStQobGDY9ClJHCqnfe9/7gGCDBdmvBMuFC
  MjBAHgBN708XZQYfnik/1hzfEyaCM4ra4R4ATe9PF2UGGwDNVicBhWEalJFNmmHm9/4bABxODsF2a8Ey4UIyMAHgH54pP9Yc
  3xMmGwAcTg4bABxODgCJxiTnMbs0VT5zX5WG2Iyr4X/8GwAOJwcbAKST1uDgGwBGwyPg4AMAAISnSHhMH7uz/ADAXmkAAIGe
  IuoKAIeTAwCHkwMAh5MDAIeTAwCHkwMAh5MDAIeTAwCHkwMAh5MDAIeTA4UHKLxnH3u8x2Ps4AfgAKQFvGcvloW1E7j3/gAb
  AIeTAxsAh5MDAB8NlhB0kR+hfgAbAA4nBxsADicHAB+icYRfTsrmtgAbAJW6ChsAlboKAB+Hyif6MP29fAAbABxODhsAHE4O
  AB+eKT/WHN8TJuoDAA4nBwCVugoAHE4OGwDNVicA4B+eKT/WHN8TJuCG+RqDLI9ClJH0qcKq4ABBbkF2AWBBYhsAzVYnQWOK
  NgNYGy8nZ1EeocnIrstj7BnybfeGAAByXYRqxXlej7KuAoJEFK1ChsYNj0KUkcKqd973/uAYIcF2a8Ey4UIxMUAeAE3vTxdl
  Bh/pHwD4ugHxl4IzitrhHgBN708XZQYbAM1WJwGFYRqUkU2aYeb3/hsAh5MDwXZrwTLhQjExAOAf6R8A+LoB8ZcbAIeTAxsA
  zVYnAInGJOcxuzRVPnNflYbYjKvhf/wbAA4nBxsApJPW4OAbAEbDI+DgAwAAhKdIeEwfu7P8AcK+7AYbAEbDIwADgZ4i6goA
  h5MDAIeTAwCHkwMAh5MDAIeTAwCHkwMAh5MDAIeTAwCHkwMAh5MDhQcovGcfe7zHY+yELC9mMHx4OK9BBADrBQ2WEHSRH6F+
  yPB4a9fgK3GHyif6MP29fJbuaDB7wKsE6R8A+LoB8ZcGAAAAqwW8Zy+WhbUTuPf+ABsAh5MDGwCHkwMAH+kfAPi6AfGXABsA
  DicHGwAOJwcAHw2WEHSRH6F+ABsAlboKGwCVugoAH8jweGvX4CtxABsAHE4OGwAcTg4AH4fKJ/ow/b18ABsAo+ERGwCj4REA
  H5buaDB7wKsEABsAKnUVGwCHkwMAH+kfAPi6AfGXABsAsQgZGwAOJwcAHw2WEHSRH6F+ABsAOJwcGwCVugoAH8jweGvX4Ctx
  ABsAvy8gGwAcTg4AH4fKJ/ow/b18ABsARsMjGwCj4REAH5buaDB7wKsEABsAzVYnGwCHkwMAH+kfAPi6AfGX6gMAvy8gAEbD
  IwDNVicbAM1WJwDg4OCG+RqDLI9ClJH0qcKq4ABBbkF2AWBBY+CCKdra4YPLXDOK+8AbAHHq/R4ATe9PF2UGRWZpcnN0GwDN
  Vic=
  """

test "a correction, an agreement and a caught loop all outlast an upgrade" {
  config = config_with([`"offset":-2,`, "", ""], tolerance: 10, calm: 1h)
  var tower = Tower.from_memory(busy_memory, config, count: 33)
  tower.restart()
  for c in [11.0, 17.0] { tower.give_each([22.0, 40.0, c]) }

  expect tower.shown().starts_with("40 from b; ")
  expect tower.summary() == "20: live, 9m"
  expect tower.source(2).fault == "looping"
  expect tower.source(2).reading is some(reading)
    and reading.value.text() == "17"
    and reading.age_seconds == 11m
    and reading.may_be_older
}

// Its source has given 71 in Fahrenheit, and so reads 21.666667.
const rounded_memory = """
  8zwyaAUzTiGCcxzdaaEE3zA6XsnesvJEd2luZOChCDUD3zAXMgdHFUfQST62qf0bAIeTA0FhijYDWBsvJ2dRHqHJyK7LY+wZ
  8m33hgAAcl2EasV5Xo+yrgKCRBStQobGDY9ClJHCqnfe9/7gAcF2a8Ey4UI3MUAeAAcsLBdlBh8XSKFo/c5Rc4IzitrhHgAH
  LCwXZQYbAIeTAwGFYRqUkU2aYeb3/hsAh5MDwXZrwTLhSTIxLjY2NjY2NwDBdmvBMuFCNzEfF0ihaP3OUXMbAIeTAxsAh5MD
  AInGJOcxuzRVPnNflYbYjKvhf/wbAA4nBxuACY0l4ILmngLHwXZrwTLhTDAuNTU1NTU1NTU1NsF2a8Ey4U4tMTcuNzc3Nzc3
  Nzc3OBsARsMj4OADAACEp0h4TB+7s/wAwF5pAAOBniJAhQcovGcfe7zHY+zgAOAAoQW8Zy+WhbUTuPf+ABsAh5MDGwCHkwMA
  HxdIoWj9zlFzQBsAh5MDAODg4Ib5GoMsj0KUkfSpwqrgAEFuQXYBYEFh4IIp2trhg8tcM4r7wBsAKyfaHgAHLCwXZQZFZmly
  c3QbAIeTAw==
  """

// If this fails, see the warning on `Correction.apply`.
test "a saved reading that was rounded doesn't pass for damage" {
  celsius = config_with([`"scale":0.5555555556,"offset":-17.7777777778,`])
  var tower = Tower.from_memory(rounded_memory, celsius, count: 1)
  tower.restart()
  expect tower.summary() == "21.666667: unproven, needs 3, 0m+"
}
