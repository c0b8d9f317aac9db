// The steps of a checkout, as the page takes them. They all happen on January 1.
import json
import ../fixtures { january }
import ../rules/order { Line }
import ../rules/plan { Plan }
import ../rules/project { Project }
import ./report { Report }

pub fn report_for(project: Project) -> Report {
  Report.of(project.catalog, project.wanted, january(1), kept: project.kept)
}

pub fn plan_for(project: Project) -> Plan { report_for(project).plan }

// Places the plan's basket at this position, less any lines that are left out. The project then
// goes through JSON, as it does at a reload, since the kept baskets have to outlast one.
pub fn place(edit project: Project, plan: Plan, at: Int, left_out: [Line] = []) {
  (wanted, id) = (copy project.wanted, project.catalog.placed.size)
  ids = left_out.map(line => line.id())
  project.place(plan.orders[at], plan, wanted, id, january(1), left_out: ids)
  project = json.decode<Project>(json.encode(project))
}

// Returns the ids of the unavailable items.
pub fn flagged(plan: Plan) -> List<Int> { plan.unavailable.map(it => it.id) }
