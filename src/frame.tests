// A helper for the tests of other modules.
pub fn occupants(shown: Frame) -> List<Occupant> {
  shown.cells.filter_map(cell => if cell is :object(occupant) { occupant } else { none })
}
