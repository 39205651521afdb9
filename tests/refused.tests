// What a test's edit fails with, to show that a failed `update` changes nothing.
pub data Refused {}
