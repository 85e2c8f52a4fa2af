import ./town { Town }
import ./testing/towns { day_of, move }

test "the map shows the yards, the homes and the route" {
  town = Town { jobs: [move(1, "G4", "J6"), move(2, "A1", "G4")] }
  expect street_map(day_of(town, "+1 -1"), :you, town.jobs) == """
         A      B      C      D      E      F      G      H      I      J
    1   +2      .      .      .      .      .      .      .      .      .

    2    .      .     Ox      .      .      .      .    Swift    .      .

    3    .      .      .      .      .      .      .      .      .      .

    4    .      .      .      .      .      .    +1-2====================
                                                   |                    |
    5    .      .      .      .     You=============      .      .      |
                                     |                                  |
    6    .      .      .      .      ==================================-1

    """
}
