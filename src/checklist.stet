// Whether a tablet is ready for its classroom.
import json { Json }
import ./apps { App }
import ./inspection { Condition }
import ./layers { Key }

// What a classroom needs of each tablet.
pub data Needs is Json { apps: List<App>, settings: List<Key>, student: Bool }

// The part of that which one tablet lacks, and whether it has to be repaired.
pub data Lacks is Json { apps: List<App>, settings: List<Key>, student: Bool, repair: Bool }

// `settings` has the keys that have a value.
pub data Equipment {
  condition: Condition,
  app_ids: List<Int>,
  settings: Set<Key>,
  has_student: Bool,
}

pub data Verdict { is_ready: Bool, lacks: Lacks }

pub fn judge(needs: Needs, tablet: Equipment) -> Verdict {
  // It's ready exactly when it's working and has everything.
  claim result.is_ready
    == (tablet.condition is :working
      and needs.apps.all(app => tablet.app_ids.has(app.id))
      and needs.settings.all(key => tablet.settings.has(key))
      and (tablet.has_student or not needs.student))

  // All that it lacks is listed, and nothing else.
  claim every app: App {
    result.lacks.apps.has(app) == (needs.apps.has(app) and not tablet.app_ids.has(app.id))
  }

  claim every key: Key {
    result.lacks.settings.has(key) == (needs.settings.has(key) and not tablet.settings.has(key))
  }

  claim result.lacks.student == (needs.student and not tablet.has_student)
  claim result.lacks.repair == (tablet.condition is :damaged)

  lacks = Lacks {
    apps: needs.apps.filter(app => not tablet.app_ids.has(app.id)),
    settings: needs.settings.filter(key => not tablet.settings.has(key)),
    student: needs.student and not tablet.has_student,
    repair: tablet.condition is :damaged,
  }

  is_ready = tablet.condition is :working
    and lacks.apps.is_empty()
    and lacks.settings.is_empty()
    and not lacks.student
  Verdict { is_ready, lacks }
}
