// The line of the form that's being filled in.
import ./job

var turned_to: Int? = none

pub live page = @turned_to else job.proofs.first_page()

pub fn turn_to(page: Int) { @turned_to = page }
