// What the tests in command/ share. They run the real main on a simulated machine.
import server/scenarios

pub const lakes: [u8] = embed "../examples/lakes.txt"
const weather_file: [u8] = embed "../examples/weather.csv"
pub const weather: Text = weather_file.utf8_lossy()

// The machine starts with the README's two example files.
pub fn with_tool(scene: fn()) {
  files = [("lakes.txt", lakes), ("weather.csv", weather_file)]
  scenarios.run(main, autostart: false, files: files, scene)
}

pub const smaller_lakes = """
  # Reduced from 6 quantities to 2 variables.

  # Dictionary
  #   z1 = east_field + 1/2 west_field
  #   in_water = upper + middle + lower

  # Rules
  next z1 = 3/4 z1
  next in_water = 1/4 z1 + 9/10 in_water

  # Watched totals
  watch in_water = in_water

  # Starting values
  start z1 = 105/2
  start in_water = 7/3

  # Irrelevant, since they can never affect a watched total
  #   sediment

  """

// Its totals are its variables, a multiple of one, and a quantity.
pub const pairs = """
  next a = 1/2 a
  next b = 1/2 b
  next c = 1/3 c
  next d = 1/3 d
  next e = 2 e
  next f = 1/5 f
  next g = 1/5 g
  watch double = 2 a + 2 b
  watch wet = d/2 + c
  watch damp = c + 0.5 d
  watch growth = e
  watch rest = f - g
  start a = 1
  start b = 2
  start d = 3
  start g = 4
  """
