// Who may do what. Handlers don't test the caller themselves.

// The publisher's staff have this role, and run every tournament.
pub const organizer_role = 1
