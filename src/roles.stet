// Which end of the link is host, and which is device.
import json { Json }
import ./script { Side }

pub type Role = host | device

// Each peer has a role of its own. In the middle of a swap they have the same one.
pub data Roles is Json { a: Role, b: Role }

pub spec fn are_opposite(roles: Roles) -> Bool { roles.a != roles.b }

pub fn with_host(side: Side) -> Roles {
  if side is :a { Roles { a: :host, b: :device } } else { Roles { a: :device, b: :host } }
}

pub fn Roles.switch(edit self, side: Side) {
  edit role = if side is :a { @a } else { @b }
  role = if role is :host { :device } else { :host }
}
