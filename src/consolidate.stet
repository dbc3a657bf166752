// Makes the new plan. Suppliers have only the cold room in common, so each is scheduled by itself,
// in the room that the others leave.
import ./free_delivery { earn_free_delivery, top_up_trucks }
import ./item_limits { change_trucks, reschedule_for_limits }
import ./plan { Plan }
import ./room_division { divide_room }
import ./warehouse { Warehouse }
import ./working_plan { WorkingPlan }

// Starts from the old plan, and changes a supplier's orders only to make them cheaper, or to
// bring an item within its limit.
pub fn consolidate(site: Warehouse, old_plan: Plan) -> Plan {
  var plan = WorkingPlan.of(site, old_plan)
  divide_room(edit plan)
  reschedule_for_limits(edit plan)
  earn_free_delivery(edit plan)

  // This comes last, since any other change to the trucks, the saving or the room could allow one
  // more change of a truck.
  while change_trucks(edit plan) { top_up_trucks(edit plan) }

  plan.finished()
}
