// Who may ask for what. The kernel says which user is at the other end of a connection.
import ./protocol { Request }

pub type UserId = Int where 0 <= it < 0xffff_ffff

pub data Roles { submitters: List<UserId>, reviewers: List<UserId> }

// A role for which the operator names nobody goes to the daemon's own user.
pub fn Roles.new(submitters: List<UserId>, reviewers: List<UserId>, owner: UserId) -> Roles {
  Roles {
    submitters: if submitters.is_empty() { [owner] } else { submitters },
    reviewers: if reviewers.is_empty() { [owner] } else { reviewers },
  }
}

pub fn Roles.knows(self, user: UserId) -> Bool { @submitters.has(user) or @reviewers.has(user) }

pub fn Roles.belong_only_to(self, owner: UserId) -> Bool {
  (@submitters + @reviewers).all(user => user == owner)
}

pub fn Roles.allow(self, user: UserId, request: Request) -> Bool {
  match request {
    :addresses(_) | :accounts(_) | :review(_) | :approve(_) | :document(_) | :settle(_) =>
      @reviewers.has(user)
    :submit(_) => @submitters.has(user)
    :overview | :list(_) | :recall(_) | :postpone(_) => @knows(user)
  }
}
