// Who may see and do what. Queries and mutations ask here, and don't test the user themselves.
import server/backend { User }
import ./roles { Role }

pub fn is_staff(user: User) -> Bool { user.role >= Role.staff.rank() }
pub fn is_admin(user: User) -> Bool { user.role >= Role.admin.rank() }
