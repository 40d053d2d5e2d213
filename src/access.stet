// Who may do what.
import server/verbs

// The numbers are the ranks in roles.stet.
pub type Editor = verbs.HasRole<Text, 3>
