// The built-in list. Each line has a first half, and then the second halves that it takes. Every
// entry is written as one word in American English, and no half is too long to fit on a puck.
pub const text = """
  air: line port mail ship way field lock time head drop man
  arm: chair pit band rest
  back: bone fire ground pack yard stop hand side drop log board water light field rest up
  bag: pipe
  ball: room park point
  band: stand
  bath: room tub robe house water
  bed: room time side bug rock post pan
  bee: line
  bell: boy
  bird: house bath seed song cage
  black: bird board berry out top mail ball
  blue: bird berry bell print fish grass
  board: room walk
  boat: house yard man
  book: case mark worm shelf end shop
  break: down out up water
  butter: fly cup milk ball
  cake: walk
  camp: fire ground
  card: board
  cat: fish walk nap bird tail
  chair: man
  cheese: cake cloth
  cook: book out top
  corn: field bread flower
  cow: boy bell hand bird
  cup: cake board
  cut: back out
  day: light dream break time bed
  dog: house fish wood
  door: bell step way stop mat post man
  down: fall hill town time side play wind
  dragon: fly
  drop: out
  dust: pan
  ear: ring drum worm mark
  egg: shell plant head cup
  eye: ball lid drop glass
  fall: out
  farm: house yard land hand
  field: work
  fire: fly place wood work ball side light house storm arm man
  fish: bowl tail hook pond
  flower: pot bed
  fly: over paper
  foot: ball print step path note hill work rest
  gold: fish field
  grass: land
  green: house back
  ground: work water
  hair: line pin cut ball
  hand: bag book ball shake stand print out over set
  head: line light band board stone room stand rest wind lamp lock set way
  hill: side top
  honey: moon bee comb
  hook: up
  horse: shoe fly back play tail hair man
  house: boat fly work plant coat top
  jelly: fish
  key: board hole note stone pad word
  lady: bug bird
  lamp: post light
  land: mark slide line fall lady
  life: boat line time work
  light: house ship
  line: up
  lock: down out
  log: book
  look: out
  mail: box bag room man
  man: hole
  mark: down up
  milk: shake weed man
  mill: stone
  moon: light beam stone walk rise
  night: fall time cap life stand
  note: book pad paper
  out: side line house field board post back look break door play set
  over: coat board night time head flow look land cook hand step work
  pad: lock
  pan: cake
  paper: back work
  pin: ball point hole wheel head
  pipe: line
  play: ground house time room book back
  pop: corn over
  post: card mark box man
  pot: hole pie
  print: out
  rain: bow coat drop fall storm water
  rest: room
  ring: side
  road: side way work house
  sail: boat fish cloth board
  sand: box storm stone paper bag man
  sea: shell horse weed side bird bed port way board man water
  set: back up
  shell: fish
  ship: yard board
  shoe: box lace
  side: walk line board step
  sky: line light box
  snow: ball man fall storm board shoe bird drop
  song: bird book
  spot: light
  stand: out point up
  star: fish light board ship dust
  stone: wall
  stop: light watch over
  straw: berry
  sun: flower light fish rise set beam spot down bird
  table: cloth spoon top land
  tail: light wind spin bone pipe
  tea: pot cup spoon time room house cake
  time: line table out
  town: house ship
  tree: top house line
  under: ground water dog line stand hand foot coat arm cut side way
  up: hill town side set wind
  walk: out way
  wall: flower paper board
  watch: dog word man band
  water: fall mark line way side bird bed
  wheel: chair
  wind: mill fall storm pipe break
  wood: land work wind worm cut
  word: play book
  work: shop book out place day horse room house flow man
  """
