// The work that Bank and Unmake share: making cells into one thing, as far as the heap allows.
import ../farm { Farm, is_only_worked, spares_rice }
import ../lattice { Cell }
import ../permit { Permit }
import ../tools { Snag }
import ../works { Role, is_workable }

// `unfinished` has the cells for which there wasn't enough earth.
pub type Earthwork { role: Role, unfinished: Set<Cell> = Set(), has_worked: Bool = false }

pub fn Earthwork.new(role: Role) -> Earthwork { Earthwork { role } }

pub fn Earthwork.make(edit self, edit farm: Farm, cells: [Cell], permit: Permit) {
  claim is_only_worked(old farm, farm) and permit.covers(old farm, farm)

  for cell in cells {
    permit.make(edit farm, cell, @role)
    if is_workable(cell) and farm.shortfall(cell) > 0 { @unfinished.add(cell) }
  }

  if cells.any(is_workable) { @has_worked = true }
}

// Later cells may have given the earth that earlier ones lacked.
pub fn Earthwork.complete(edit self, edit farm: Farm, permit: Permit) {
  claim is_only_worked(old farm, farm) and spares_rice(old farm, farm)
  claim permit.covers(old farm, farm)

  for cell in replace(edit @unfinished, Set()) {
    // Someone else may have made it into something else since.
    if farm.works.roles[cell] != @role { continue }
    permit.make(edit farm, cell, @role)
    if farm.shortfall(cell) > 0 { @unfinished.add(cell) }
  }
}

pub fn Earthwork.is_short(self) -> Bool { not @unfinished.is_empty() }

pub fn Earthwork.snag(self) -> Snag? {
  if not @has_worked { return :cannot_dig }
  if @is_short() { :no_earth } else { none }
}
