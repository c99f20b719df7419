// The built-in list. Each line has a first half, and then the second halves that it takes. Every
// entry is written as one word in American English, and no half is too long to fit on a puck.
pub const text = """
  air: line port mail ship way field lock time head drop
  arm: chair pit band rest
  back: bone fire ground pack yard stop hand side drop log board water light
  ball: room park point
  bath: room tub robe house water
  bed: room time side bug rock post
  bird: house bath seed song cage
  black: bird board berry out top mail
  blue: bird berry bell print fish grass
  boat: house yard
  book: case mark worm shelf end shop
  butter: fly cup milk ball
  camp: fire ground
  cat: fish walk nap bird tail
  cheese: cake cloth
  cook: book out top
  corn: field bread flower
  cow: boy bell hand bird
  cup: cake board
  day: light dream break time bed
  dog: house fish wood
  door: bell step way stop mat post
  down: fall hill town time side
  dragon: fly
  ear: ring drum worm mark
  egg: shell plant head cup
  eye: ball lid drop glass
  farm: house yard land hand
  fire: fly place wood work ball side light house storm
  fish: bowl tail hook pond
  flower: pot bed
  foot: ball print step path note hill work rest
  gold: fish field
  grass: land
  green: house back
  ground: work water
  hair: line pin cut ball
  hand: bag book ball shake stand print
  head: line light band board stone room stand rest wind
  honey: moon bee comb
  horse: shoe fly back play tail hair
  house: boat fly work plant coat top
  jelly: fish
  key: board hole note stone
  lady: bug bird
  lamp: post light
  land: mark slide line fall
  life: boat line time work
  light: house ship
  mail: box bag room
  milk: shake weed
  moon: light beam stone walk rise
  night: fall time cap life
  note: book pad
  out: side line house field board post back look break
  over: coat board night time head flow look land
  pan: cake
  pin: ball point hole wheel head
  play: ground house time room book back
  pop: corn over
  post: card mark box
  pot: hole pie
  rain: bow coat drop fall storm water
  road: side way work house
  sail: boat fish cloth board
  sand: box storm stone paper bag man
  sea: shell horse weed side bird bed port way
  ship: yard board
  shoe: box lace
  side: walk line board step
  sky: line light box
  snow: ball man fall storm board shoe bird drop
  spot: light
  star: fish light board ship dust
  stop: light watch over
  straw: berry
  sun: flower light fish rise set beam spot down bird
  table: cloth spoon top land
  tail: light wind spin
  tea: pot cup spoon time room house cake
  time: line table out
  tree: top house line
  under: ground water dog line stand hand foot coat
  up: hill town side stand
  wall: flower paper board
  watch: dog word man band
  water: fall mark line way side bird
  wind: mill fall storm pipe break
  wood: land work wind worm cut
  word: play book
  work: shop book out place day horse room house flow
  """
