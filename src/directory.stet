// The company directory, which says who and what is directly in a group.
import error

// A group's direct members: people by their user names, and other groups by their names.
pub data Members { users: List<Text> = [], groups: List<Text> = [] }

pub port Directory {
  // Returns none if there's no such group. While the directory syncs, it may leave members out.
  members(group: Str) readonly within forever -> found(Members) | missing | failed(error.Error)
}
