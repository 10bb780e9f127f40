// The lines that the tests of several subjects expect.

// ## Times and places

pub const at_nine = "(2099-03-04 09:00-10:00 UTC, Main room 4)"
pub const at_two = "(2099-03-04 14:00-15:00 UTC, Main room 4)"
pub const long_past = "(2020-01-06 09:00-10:00 UTC, Main room 4)"

// ## Ada's CV-1 in the county court

pub const ada_dropped = "DROPPED Ada Lin: county CV-1 hearing 1 {at_nine}\n"
pub const ada_added = "ADDED Ada Lin: county CV-1 hearing 1 {at_two}\n"

pub const ada_moved =
  "RESCHEDULED Ada Lin: county CV-1 hearing 1 moved from {at_nine} to {at_two}\n"

pub const ada_adjourned =
  "RESCHEDULED Ada Lin: county CV-1 hearing 1 moved from {long_past} to {at_nine}\n"

pub const ada_overlaps = "CONFLICT Ada Lin: county CV-1 hearing 1 {at_nine} "
  + "and county CV-2 hearing 1 (2099-03-04 09:30-10:30 UTC, Main room 4): they overlap\n"

pub const bo_covers_cv1 = "COVERING Bo Park for Ada Lin: county CV-1 hearing 1 {at_nine}\n"
pub const cv1_lapsed = "LAPSED Bo Park for Ada Lin: county CV-1 hearing 1 on 2099-03-04: "

// ## Ada's CR-7 in the federal court

pub const cr7 = "federal CR-7 hearing 1 (2099-03-04 09:30-10:30 UTC, Fed room 4)"
pub const bo_covers = "COVERING Bo Park for Ada Lin: {cr7}\n"

pub const ada_in_both =
  "CONFLICT Ada Lin: county CV-1 hearing 1 {at_nine} and {cr7}: they overlap\n"

// ## After `move_into_conflict`

pub const rescheduled = "RESCHEDULED Ada Lin: county CV-1 hearing 1 moved "
  + "from (2099-03-04 09:00-10:00 UTC, Main room 4) to (2099-03-04 09:50-10:50 UTC, Main room 4)\n"

pub const conflict =
  "CONFLICT Ada Lin: county CV-1 hearing 1 (2099-03-04 09:50-10:50 UTC, Main room 4) "
    + "and federal CR-2 hearing 1 (2099-03-04 11:00-12:00 UTC, Annex room 4): "
    + "10 min apart, but travel takes 20 min\n"

pub const resolved = "RESOLVED Ada Lin: county CV-1 hearing 1 and federal CR-2 hearing 1\n"

// ## Warnings

pub const ambiguous = "AMBIGUOUS building Main (county, federal): taken to be one building\n"
pub const unread = "docket-watch: county CV-1 hearing 1 couldn't be read: "
pub const too_soon = "docket-watch: county wasn't checked: it's too soon for another request\n"
