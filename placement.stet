// Places all members of a group within the tightest branch of a capacity tree, or none of them, and
// proposes lower-priority groups to displace.

pub module
