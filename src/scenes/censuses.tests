// The censuses that several scenes share. A scene that needs a variation says how it differs.

// It has no route and no conflict rule.
pub const just_acres = """
  census "C"
  question farm "Farm number" text farm id
  question acres "Acres?" number
  """

// The least that can catch a dry farm with a pump.
pub const wet_or_dry = """
  census "Test"
  question id "Farm" text farm id
  question wet "Irrigated?" yes/no
  question pump "Pump?" text only if wet is yes
  """

// It has both kinds of skip, and a page with three kinds of answer to rule out.
pub const dry_creek = """
  census "Dry Creek"
  question id "Farm number" text farm id
  question acres "Acres under crops?" number
  question irrigated "Acres irrigated?" number
  question hands "Hired workers?" whole number ask if acres >= 50
  section "Water"
    only if irrigated > 0
  question source "Where from?" one of well, river
  question pump "Which pump?" text
  question power "Pump horsepower?" number from 1 to 500
  """

// It has all that a call can change or accept, including a contact and a conflict rule.
pub const crop_census = """
  census "Crop Census"
  question farm "Farm number" text farm id
  question phone "Telephone" text contact optional
  question acres "Acres under crops?" number
  question irrigated "Acres irrigated?" number
  question workers "How many workers?" whole number ask if acres >= 50
  section "Water"
    only if irrigated > 0
  question sources "Water from where?" any of well, river, canal
  question pump "Which pump?" text
  conflict "More land is irrigated than is cropped." if irrigated > acres
  """

pub const too_wet = "More land is irrigated than is cropped."

// Its farm id can be off the route.
pub const registered_only = """
  census "C"
  question registered "Registered?" yes/no optional
  question farm "Farm number" text farm id ask if registered is yes
  question acres "Acres?" number
  """
