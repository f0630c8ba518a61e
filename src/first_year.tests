// The first year that README.md shows a new player, key for key. Change the two together.
import server/scenarios
import ./game { Game }
import ./machine { on_machine, screen, start, type_until }
import ./screens { expect_outcome, terrace }

const report = """
  Year 1 in the Petanu valley (calm)
  ✓ The valley has 158 baskets a field. It needs 155.
  ✓ The poorest village, Bedulu, has 121. It needs 110.
  The temples hold a festival! You need 3 more, and have 5 years left.

  Village  Calendar  Harvest  Thirst  Pests   In year 2
  Sebatu   Middle        194       0     -6   M stays: no neighbor did better
  Kedisan  Middle        174       0    -26   M stays: no neighbor did better
  Pujung   Late          170       0    -30   M copies Sebatu (194)
  Manuaba  Middle        158       0    -42   M stays, like Kedisan (174)
  Pejeng   Middle        154       0    -46   M stays, like Kedisan (174)
  Petulu   Middle        166     -29     -5   L copies Pujung (170)
  Mas      Rains         130       0    -70   M copies Manuaba (158)
  Bedulu   Early         121     -30    -49   M copies Pejeng (154)
  """

test "the README's first year in the Petanu goes as shown" with scenarios {
  on_machine(() => {
    game = start()
    type_until(game, "\r", "7▲3")
    petanu = Game.new(:petanu)
    for name in ["Pejeng", "Bedulu"] {
      expect terrace(screen(game), petanu, petanu.valley().village_named(name)).contains("dry")
    }

    type_until(game, "f", "No festival.")
    expect_outcome(screen(game), 122, "Bedulu", 39)
    type_until(game, "\r>>>", "4▲6")
    type_until(game, "\tp2", "Sebatu will plant Middle in year 1.")
    type_until(game, "\tp2", "Kedisan will plant Middle in year 1.")
    type_until(game, "\t\t>", "Gunung Kawi weir")
    type_until(game, "\t\tp2", "Pejeng will plant Middle in year 1.")
    expect screen(game).count("4▲6") == 2

    type_until(game, "y", report)
    type_until(game, "\r", "January, year 2")
  })
}
