// How one job may change, for rules.stet. A job that has no row yet is unclaimed.
import ./rows { Job }

// Someone who isn't the lead can only claim a job that's free, or hand back their own.
pub fn is_own_claim(was: Job?, now: Job?, user_id: Str) -> Bool {
  match (was?.owner_id, now?.owner_id) {
    (none, none) => true
    (none, some(owner_id)) | (some(owner_id), none) => owner_id == user_id
    (some(old_owner), some(new_owner)) => old_owner == new_owner
  }
}

pub fn is_finished_by_owner(was: Job?, now: Job?, user_id: Str) -> Bool {
  job = now else return true
  if not job.is_finished() { return true }
  earlier = was else return false
  job.owner_id == earlier.owner_id and (earlier.is_finished() or earlier.owner_id == user_id)
}

pub fn is_reopened_properly(was: Job?, now: Job?, user_id: Str, is_lead: Bool) -> Bool {
  earlier = was else Job {}
  job = now else return true
  match job.progress {
    :to_do => earlier.progress is :to_do
    :finished => true
    :reopened(_) => {
      job.progress == earlier.progress
        or (earlier.is_finished() and (is_lead or earlier.owner_id == user_id))
    }
  }
}

// A screen sends the revision that it showed, so this is what stops a late call from undoing a
// newer one. If it went up for nothing, a screen that's up to date would be refused.
pub fn is_revised(was: Job?, now: Job?) -> Bool {
  earlier = was else Job {}
  job = now else return true
  if stands_as_before(was, now) {
    job.revision == earlier.revision
  } else {
    job.revision > earlier.revision
  }
}

// Whether it has the same owner and progress.
pub fn stands_as_before(was: Job?, now: Job?) -> Bool {
  (earlier, job) = (was else Job {}, now else Job {})
  job.owner_id == earlier.owner_id and job.progress == earlier.progress
}

// Whether it has only been removed, or left for anyone to claim.
pub fn is_freed(was: Job?, now: Job?) -> Bool {
  earlier = was else return false
  job = now else return true
  job.owner_id is none and job.progress == earlier.progress and job.estimate == earlier.estimate
}
