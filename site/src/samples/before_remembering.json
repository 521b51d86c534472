{"name":"Otter Hollow","pool":{"seed":2,"tide":9,"bed":[{"height":"high","owner":{"species":"rockweed","age":15}},{"height":"high","owner":{"species":"mussel","age":30}},{"height":"high","owner":{"species":"rockweed","age":9}},{"height":"high","owner":{"species":"mussel","age":16}},{"height":"high","owner":{"species":"mussel","age":14}},{"height":"high","owner":{"species":"mussel","age":32}},{"height":"high","owner":{"species":"mussel","age":31}},{"height":"high","owner":{"species":"rockweed","age":9}},{"height":"high","owner":{"species":"mussel","age":11}},{"height":"high","owner":{"species":"mussel","age":15}},{"height":"high","owner":{"species":"mussel","age":10}},{"height":"high","owner":{"species":"mussel","age":9}},{"height":"high","owner":{"species":"mussel","age":32}},{"height":"high","owner":{"species":"mussel","age":12}},{"height":"high","owner":{"species":"mussel","age":28}},{"height":"high","owner":{"species":"mussel","age":17}},{"height":"middle","owner":{"species":"mussel","age":13}},{"height":"middle","owner":{"species":"mussel","age":32}},{"height":"middle","owner":{"species":"mussel","age":23}},{"height":"middle","owner":{"species":"pink_anemone","age":6}},{"height":"middle","owner":{"species":"mussel","age":29}},{"height":"high","owner":{"species":"mussel","age":29}},{"height":"high","owner":{"species":"mussel","age":25}},{"height":"high","owner":{"species":"acorn_barnacle","age":2}},{"height":"high","owner":{"species":"mussel","age":23}},{"height":"high","owner":{"species":"mussel","age":12}},{"height":"high","owner":{"species":"mussel","age":14}},{"height":"high","owner":{"species":"mussel","age":22}},{"height":"high","owner":{"species":"mussel","age":25}},{"height":"middle","owner":{"species":"mussel","age":31}},{"height":"middle","owner":{"species":"mussel","age":12}},{"height":"middle","owner":{"species":"mussel","age":18}},{"height":"low","owner":{"species":"mussel","age":12}},{"height":"middle","owner":{"species":"mussel","age":8}},{"height":"middle","owner":{"species":"pink_anemone","age":1}},{"height":"middle","owner":{"species":"sponge","age":0}},{"height":"middle","owner":{"species":"acorn_barnacle","age":2}},{"height":"high","owner":{"species":"rockweed","age":0}},{"height":"high","owner":{"species":"mussel","age":7}},{"height":"high","owner":{"species":"mussel","age":22}},{"height":"high","owner":{"species":"mussel","age":14}},{"height":"middle","owner":{"species":"mussel","age":8}},{"height":"middle","owner":{"species":"mussel","age":3}},{"height":"low","owner":{"species":"mussel","age":10}},{"height":"low","owner":{"species":"mussel","age":13}},{"height":"low","owner":{"species":"mussel","age":10}},{"height":"low","owner":{"species":"mussel","age":10}},{"height":"low","owner":{"species":"sponge","age":4}},{"height":"middle","owner":{"species":"sponge","age":4}},{"height":"middle","owner":{"species":"sea_sac","age":0}},{"height":"middle","owner":{"species":"mussel","age":15}},{"height":"high","owner":{"species":"mussel","age":26}},{"height":"high","owner":{"species":"mussel","age":29}},{"height":"high","owner":{"species":"mussel","age":9}},{"height":"middle","owner":{"species":"mussel","age":22}},{"height":"middle","owner":{"species":"mussel","age":31}},{"height":"low","owner":{"species":"mussel","age":12}},{"height":"pool","owner":{"species":"mussel","age":4}},{"height":"pool","owner":{"species":"green_anemone","age":3}},{"height":"pool","owner":{"species":"mussel","age":6}},{"height":"pool","owner":{"species":"mussel","age":9}},{"height":"low","owner":{"species":"sea_lettuce","age":2}},{"height":"low","owner":{"species":"mussel","age":10}},{"height":"middle","owner":{"species":"mussel","age":2}},{"height":"middle","owner":{"species":"mussel","age":14}},{"height":"high","owner":{"species":"mussel","age":17}},{"height":"high","owner":{"species":"mussel","age":20}},{"height":"middle","owner":{"species":"mussel","age":24}},{"height":"low","owner":{"species":"mussel","age":10}},{"height":"low","owner":{"species":"mussel","age":13}},{"height":"pool","owner":{"species":"mussel","age":9}},{"height":"pool","owner":{"species":"sea_lettuce","age":6}},{"height":"pool","owner":{"species":"mussel","age":9}},{"height":"pool","owner":{"species":"mussel","age":9}},{"height":"low","owner":{"species":"acorn_barnacle","age":1}},{"height":"low","owner":{"species":"mussel","age":11}},{"height":"middle","owner":{"species":"mussel","age":12}},{"height":"middle","owner":{"species":"mussel","age":4}},{"height":"high","owner":{"species":"mussel","age":16}},{"height":"high","owner":{"species":"mussel","age":25}},{"height":"middle","owner":{"species":"mussel","age":7}},{"height":"low","owner":{"species":"mussel","age":11}},{"height":"low","owner":{"species":"mussel","age":9}},{"height":"pool","owner":{"species":"mussel","age":9}},{"height":"pool"},{"height":"pool","owner":{"species":"mussel","age":8}},{"height":"low","owner":{"species":"mussel","age":9}},{"height":"low","owner":{"species":"acorn_barnacle","age":0}},{"height":"middle","owner":{"species":"mussel","age":6}},{"height":"middle","owner":{"species":"mussel","age":18}},{"height":"middle","owner":{"species":"mussel","age":0}},{"height":"high","owner":{"species":"mussel","age":3}},{"height":"middle","owner":{"species":"mussel","age":8}},{"height":"middle","owner":{"species":"mussel","age":32}},{"height":"low","owner":{"species":"sea_sac","age":8}},{"height":"low","owner":{"species":"mussel","age":11}},{"height":"pool","owner":{"species":"mussel","age":9}},{"height":"low","owner":{"species":"mussel","age":10}},{"height":"low","owner":{"species":"mussel","age":11}},{"height":"middle","owner":{"species":"mussel","age":33}},{"height":"middle","owner":{"species":"mussel","age":24}},{"height":"middle","owner":{"species":"mussel","age":16}},{"height":"high","owner":{"species":"mussel","age":15}},{"height":"high","owner":{"species":"mussel","age":18}},{"height":"high","owner":{"species":"mussel","age":24}},{"height":"middle","owner":{"species":"pink_anemone","age":8}},{"height":"middle","owner":{"species":"mussel","age":11}},{"height":"middle","owner":{"species":"mussel","age":27}},{"height":"low","owner":{"species":"mussel","age":13}},{"height":"low","owner":{"species":"mussel","age":10}},{"height":"low","owner":{"species":"mussel","age":11}},{"height":"middle","owner":{"species":"pink_anemone","age":3}},{"height":"middle","owner":{"species":"mussel","age":22}},{"height":"high","owner":{"species":"mussel","age":9}},{"height":"high","owner":{"species":"mussel","age":15}},{"height":"high","owner":{"species":"mussel","age":6}},{"height":"high","owner":{"species":"mussel","age":26}}],"starless":[{"height":"high","owner":{"species":"rockweed","age":15}},{"height":"high","owner":{"species":"mussel","age":30}},{"height":"high","owner":{"species":"rockweed","age":9}},{"height":"high","owner":{"species":"mussel","age":16}},{"height":"high","owner":{"species":"mussel","age":14}},{"height":"high","owner":{"species":"mussel","age":32}},{"height":"high","owner":{"species":"mussel","age":31}},{"height":"high","owner":{"species":"rockweed","age":9}},{"height":"high","owner":{"species":"mussel","age":11}},{"height":"high","owner":{"species":"mussel","age":15}},{"height":"high","owner":{"species":"mussel","age":10}},{"height":"high","owner":{"species":"mussel","age":9}},{"height":"high","owner":{"species":"mussel","age":32}},{"height":"high","owner":{"species":"mussel","age":12}},{"height":"high","owner":{"species":"mussel","age":28}},{"height":"high","owner":{"species":"mussel","age":17}},{"height":"middle","owner":{"species":"mussel","age":13}},{"height":"middle","owner":{"species":"mussel","age":32}},{"height":"middle","owner":{"species":"mussel","age":23}},{"height":"middle","owner":{"species":"pink_anemone","age":6}},{"height":"middle","owner":{"species":"mussel","age":29}},{"height":"high","owner":{"species":"mussel","age":29}},{"height":"high","owner":{"species":"mussel","age":25}},{"height":"high","owner":{"species":"mussel","age":14}},{"height":"high","owner":{"species":"mussel","age":23}},{"height":"high","owner":{"species":"mussel","age":12}},{"height":"high","owner":{"species":"mussel","age":14}},{"height":"high","owner":{"species":"mussel","age":22}},{"height":"high","owner":{"species":"mussel","age":25}},{"height":"middle","owner":{"species":"mussel","age":31}},{"height":"middle","owner":{"species":"mussel","age":12}},{"height":"middle","owner":{"species":"mussel","age":18}},{"height":"low","owner":{"species":"mussel","age":12}},{"height":"middle","owner":{"species":"mussel","age":8}},{"height":"middle","owner":{"species":"pink_anemone","age":1}},{"height":"middle","owner":{"species":"mussel","age":20}},{"height":"middle","owner":{"species":"mussel","age":33}},{"height":"high","owner":{"species":"mussel","age":25}},{"height":"high","owner":{"species":"mussel","age":7}},{"height":"high","owner":{"species":"mussel","age":22}},{"height":"high","owner":{"species":"mussel","age":14}},{"height":"middle","owner":{"species":"mussel","age":8}},{"height":"middle","owner":{"species":"mussel","age":3}},{"height":"low","owner":{"species":"mussel","age":10}},{"height":"low","owner":{"species":"mussel","age":13}},{"height":"low","owner":{"species":"mussel","age":10}},{"height":"low","owner":{"species":"mussel","age":10}},{"height":"low","owner":{"species":"sponge","age":4}},{"height":"middle","owner":{"species":"mussel","age":32}},{"height":"middle","owner":{"species":"mussel","age":16}},{"height":"middle","owner":{"species":"mussel","age":15}},{"height":"high","owner":{"species":"mussel","age":26}},{"height":"high","owner":{"species":"mussel","age":29}},{"height":"high","owner":{"species":"mussel","age":9}},{"height":"middle","owner":{"species":"mussel","age":22}},{"height":"middle","owner":{"species":"mussel","age":31}},{"height":"low","owner":{"species":"mussel","age":12}},{"height":"pool","owner":{"species":"mussel","age":4}},{"height":"pool","owner":{"species":"green_anemone","age":3}},{"height":"pool","owner":{"species":"mussel","age":6}},{"height":"pool","owner":{"species":"mussel","age":9}},{"height":"low","owner":{"species":"mussel","age":13}},{"height":"low","owner":{"species":"mussel","age":10}},{"height":"middle","owner":{"species":"mussel","age":2}},{"height":"middle","owner":{"species":"mussel","age":14}},{"height":"high","owner":{"species":"mussel","age":17}},{"height":"high","owner":{"species":"mussel","age":20}},{"height":"middle","owner":{"species":"mussel","age":24}},{"height":"low","owner":{"species":"mussel","age":10}},{"height":"low","owner":{"species":"mussel","age":13}},{"height":"pool","owner":{"species":"mussel","age":9}},{"height":"pool","owner":{"species":"sea_lettuce","age":6}},{"height":"pool","owner":{"species":"mussel","age":9}},{"height":"pool","owner":{"species":"mussel","age":9}},{"height":"low","owner":{"species":"mussel","age":12}},{"height":"low","owner":{"species":"mussel","age":11}},{"height":"middle","owner":{"species":"mussel","age":12}},{"height":"middle","owner":{"species":"mussel","age":4}},{"height":"high","owner":{"species":"mussel","age":16}},{"height":"high","owner":{"species":"mussel","age":25}},{"height":"middle","owner":{"species":"mussel","age":7}},{"height":"low","owner":{"species":"mussel","age":11}},{"height":"low","owner":{"species":"mussel","age":9}},{"height":"pool","owner":{"species":"mussel","age":9}},{"height":"pool"},{"height":"pool","owner":{"species":"mussel","age":8}},{"height":"low","owner":{"species":"mussel","age":9}},{"height":"low","owner":{"species":"mussel","age":11}},{"height":"middle","owner":{"species":"mussel","age":6}},{"height":"middle","owner":{"species":"mussel","age":18}},{"height":"middle","owner":{"species":"mussel","age":0}},{"height":"high","owner":{"species":"mussel","age":3}},{"height":"middle","owner":{"species":"mussel","age":8}},{"height":"middle","owner":{"species":"mussel","age":32}},{"height":"low","owner":{"species":"sea_sac","age":8}},{"height":"low","owner":{"species":"mussel","age":11}},{"height":"pool","owner":{"species":"mussel","age":9}},{"height":"low","owner":{"species":"mussel","age":10}},{"height":"low","owner":{"species":"mussel","age":11}},{"height":"middle","owner":{"species":"mussel","age":33}},{"height":"middle","owner":{"species":"mussel","age":24}},{"height":"middle","owner":{"species":"mussel","age":16}},{"height":"high","owner":{"species":"mussel","age":15}},{"height":"high","owner":{"species":"mussel","age":18}},{"height":"high","owner":{"species":"mussel","age":24}},{"height":"middle","owner":{"species":"pink_anemone","age":8}},{"height":"middle","owner":{"species":"mussel","age":11}},{"height":"middle","owner":{"species":"mussel","age":27}},{"height":"low","owner":{"species":"mussel","age":13}},{"height":"low","owner":{"species":"mussel","age":10}},{"height":"low","owner":{"species":"mussel","age":11}},{"height":"middle","owner":{"species":"pink_anemone","age":3}},{"height":"middle","owner":{"species":"mussel","age":22}},{"height":"high","owner":{"species":"mussel","age":9}},{"height":"high","owner":{"species":"mussel","age":15}},{"height":"high","owner":{"species":"mussel","age":6}},{"height":"high","owner":{"species":"mussel","age":26}}],"stones":{"places":[14,48,35,23,39,51]},"star":73,"animals":{"cracks":[0,0,0,0,0,0,0,0,0,0,0,0,0,0,6,0,0,0,0,0,0,0,0,6,0,0,0,0,0,0,0,0,0,0,0,6,0,0,0,6,0,0,0,0,0,0,0,0,6,0,0,6,0,0,0,0,0,0,0,0,0,0,0,0,0,0,0,0,0,0,0,0,0,0,0,0,0,0,0,0,0,0,0,0,0,0,0,0,0,0,0,0,0,0,0,0,0,0,0,0,0,0,0,0,0,0,0,0,0,0,0,0,0,0,0,0,0],"crabs":[35,48],"has_sculpin":false,"slug":35,"limpet":{"spot":36,"tides_unfed":3}},"starless_animals":{"cracks":[0,0,0,0,0,0,0,0,0,0,0,0,0,0,6,0,0,0,0,0,0,0,0,6,0,0,0,0,0,0,0,0,0,0,0,6,0,0,0,6,0,0,0,0,0,0,0,0,6,0,0,6,0,0,0,0,0,0,0,0,0,0,0,0,0,0,0,0,0,0,0,0,0,0,0,0,0,0,0,0,0,0,0,0,0,0,0,0,0,0,0,0,0,0,0,0,0,0,0,0,0,0,0,0,0,0,0,0,0,0,0,0,0,0,0,0,0],"crabs":[35],"has_sculpin":false}},"journal":{"gaps":[{"tide":0,"spot":48,"arrivals":[{"species":"acorn_barnacle","tide":1},{"species":"sponge","tide":5}],"grazings":[],"is_cleared_again":false},{"tide":1,"spot":35,"arrivals":[{"species":"acorn_barnacle","tide":3},{"species":"sponge","tide":9}],"grazings":[],"is_cleared_again":false},{"tide":2,"spot":36,"arrivals":[{"species":"nori","tide":3},{"species":"acorn_barnacle","tide":7}],"grazings":[6],"is_cleared_again":false},{"tide":3,"spot":37,"arrivals":[{"species":"acorn_barnacle","tide":4},{"species":"rockweed","tide":9}],"grazings":[],"is_cleared_again":false},{"tide":4,"spot":49,"arrivals":[{"species":"acorn_barnacle","tide":5},{"species":"sea_sac","tide":9}],"grazings":[],"is_cleared_again":false},{"tide":5,"spot":23,"arrivals":[{"species":"acorn_barnacle","tide":7}],"grazings":[],"is_cleared_again":false},{"tide":6,"spot":61,"arrivals":[{"species":"sea_lettuce","tide":7}],"grazings":[],"is_cleared_again":false},{"tide":7,"spot":74,"arrivals":[{"species":"acorn_barnacle","tide":8}],"grazings":[],"is_cleared_again":false},{"tide":8,"spot":87,"arrivals":[{"species":"acorn_barnacle","tide":9}],"grazings":[],"is_cleared_again":false}],"counts":[{"tide":0,"with_star":6,"starless":5},{"tide":1,"with_star":8,"starless":6},{"tide":2,"with_star":8,"starless":6},{"tide":3,"with_star":9,"starless":6},{"tide":4,"with_star":9,"starless":6},{"tide":5,"with_star":10,"starless":7},{"tide":6,"with_star":11,"starless":8},{"tide":7,"with_star":11,"starless":8},{"tide":8,"with_star":11,"starless":8},{"tide":9,"with_star":12,"starless":8}]},"goals":["first_gap","middle_gap","nook","high_gap","sponge"]}
