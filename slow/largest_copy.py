"""Copies a version of a million calls, after the largest edit to it."""
from harness import id_of, new_version, running
from largest import expect_full_station_with_one_conflict, the_largest_edit

with running(servers=2):
    source = the_largest_edit()
    expect_full_station_with_one_conflict(new_version(copy_of=id_of(source)))
