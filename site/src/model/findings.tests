// What a newcomer would do on reading a title that ends with these words.
const plain_readings: List<(Text, Remedy)> = [
  ("the lid is too hot", :turn_down(:lid)),
  ("the lid is too cool", :turn_up(:lid)),
  ("the plate is too warm", :turn_down(:plate)),
  ("the plate is too cold", :turn_up(:plate)),
  ("the felt is dripping", :turn_down(:supply)),
  ("the felt is too dry", :turn_up(:supply)),
  ("the felt is drying too fast", :turn_up(:supply)),
  ("the voltage is too high", :turn_down(:voltage)),
  ("the voltage is too low", :turn_up(:voltage)),
  ("needs more dry ice", :add_ice),
]

test "a title never points one way while its advice points another" {
  for finding in Finding.all {
    title = finding.title.lower_ascii()
    if plain_readings.first_where(((words, _)) => title.ends_with(words)) is some((_, remedy)) {
      expect finding.remedy == remedy
    } else {
      expect finding.remedy is :wait | :nothing
    }
  }
}
