// The rivers that a year's flood is sent down: one with all of the year's works, and one without
// each of them.
import ./plan { Project }
import ./river { River, Village }
import ./works { Work }

spec fn times(projects: [Project], name: Str, work: Work) -> Int {
  projects.count(project => project.village == name and project.work == work)
}

// Whether `after` is `before` with those of these projects that are its own, and nothing else. This
// only counts them, so their order makes no difference.
pub spec fn is_built_up(before: Village, after: Village, projects: [Project]) -> Bool {
  is_repaired = times(projects, before.name, :repair_bank) > 0
  is_moved = times(projects, before.name, :move_granary) % 2 == 1
  set_aside = 3 * times(projects, before.name, :set_aside_wetland)
  after.name == before.name
    and after.side == before.side
    and after.homes == before.homes
    and after.workdays == before.workdays
    and after.bank_height == before.bank_height + 30 * times(projects, before.name, :raise_bank)
    and after.bank_wear == (if is_repaired { 0 } else { before.bank_wear })
    and (after.granary != before.granary) == is_moved
    and after.fields == before.fields - set_aside
    and after.wetland == before.wetland + set_aside
}

pub spec fn has_just(before: River, after: River, projects: [Project]) -> Bool {
  after.has_course_of(before) and every at, reach in before.reaches {
    every side, village in reach.villages {
      is_built_up(village, after.reaches[at].villages[side], projects)
    }
  }
}

pub fn with_all(river: River, projects: [Project]) -> River {
  claim has_just(river, result, projects)

  var rebuilt = copy river
  for done, project in projects {
    invariant has_just(river, rebuilt, projects[..done])

    works.build(edit rebuilt, project.village, project.work)
  }

  rebuilt
}

pub fn without(river: River, built: [Project], project: Project) -> River {
  // A rerun's river lacks that one work, and differs from the real one in nothing else.
  claim if project.is_one_of(built) and with_all(river, built) returns real {
    works.differ_by(result, real, project.village, project.work)
  }

  rerun = with_all(river, built.filter(other => other.number != project.number))
  proof one_project_is_one_work(river, built, project, rerun)
  rerun
}

proof fn one_project_is_one_work(river: River, built: [Project], project: Project, rerun: River) {
  require has_just(river, rerun, built.filter(other => other.number != project.number))

  claim every real: River {
    if project.is_one_of(built) and has_just(river, real, built) {
      works.differ_by(rerun, real, project.village, project.work)
    }
  }

  if project.is_one_of(built) {
    others = built.filter(other => other.number != project.number)
    prove every name: Text {
      every work: Work {
        times(built, name, work) == times(others, name, work) + times([project], name, work)
      }
    } by {
      only_one_is_left_out(built, project, name, work)
    }
  }
}

proof fn only_one_is_left_out(built: [Project], project: Project, name: Str, work: Work) {
  require every other in built {
    if other.number == project.number { other == project }
  }

  claim times(built, name, work)
    == times(built.filter(other => other.number != project.number), name, work)
      + if project.village == name and project.work == work {
        built.count(other => other.number == project.number)
      } else {
        0
      }
}
