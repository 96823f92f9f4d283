// What stands for a volunteer's id when a donor has none. It's saved as the owner of their row.
pub const nobody = ""
