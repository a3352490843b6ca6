# An invented census, which uses each part of the notation.
census "Marlow Valley Crop Census 2027"

section "Page 1, the farm"

question farm_number "Farm number"
  text
  farm id

question farmer "Farmer's name"
  text
  contact

question phone "Telephone"
  text
  contact
  optional

question farm_acres "How many acres is the whole farm?"
  number to 100000

question crop_acres "How many acres were under crops?"
  number to 100000

question irrigated_acres "How many acres were irrigated?"
  number to 100000

conflict "More land is under crops than the farm has."
  if crop_acres > farm_acres

conflict "More land is irrigated than the farm has."
  if irrigated_acres > farm_acres

section "Page 2, crops"
  only if crop_acres > 0

question crops "Which crops did you grow?"
  any of maize, wheat, beans, other

question maize_acres "How many acres of maize?"
  number to 100000
  only if crops has maize

question wheat_acres "How many acres of wheat?"
  number to 100000
  only if crops has wheat

question bean_acres "How many acres of beans?"
  number to 100000
  only if crops has beans

question other_crops "What else did you grow?"
  text
  only if crops has other

# Farmers round their acres, so both of these allow one acre either way.
conflict "The crops add up to more than the land under crops."
  if maize_acres + wheat_acres + bean_acres > crop_acres + 1

conflict "Some of the land under crops isn't accounted for."
  if crops lacks other and maize_acres + wheat_acres + bean_acres + 1 < crop_acres

# Small farms are spared this page. They may well hire help, so an answer here is no contradiction.
section "Page 3, labour"
  ask if farm_acres >= 50 or irrigated_acres >= 20

question hired "Did you hire any workers?"
  yes/no

question workers "How many, at the busiest time?"
  whole number from 1 to 5000
  only if hired is yes

section "Page 4, water"
  only if irrigated_acres > 0

question water_source "Where did most of the water come from?"
  one of well, river, canal, pond

question pump "What irrigation pump did you use?"
  text
  ask if water_source is not canal

section "Page 5, the end"

question remarks "Is there anything else we should know?"
  text
  optional
