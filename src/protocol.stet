// What's said on the socket: a request is one line of JSON, and so is its reply.
import json { Json }
import ./address_book { Recipient }

pub const max_request_bytes = 64 << 20

pub type Request = addresses(Addresses)
pub Request is Json { tag = :member("request") }

pub data Addresses { approved: List<Recipient> }

// After `refused` nothing has changed. After `uncertain` the request may have taken effect.
pub type Reply = done(Message) | refused(Message) | uncertain(Message)
pub Reply is Json { tag = :member("reply") }

pub data Message { message: Text }

pub data Refusal { message: Text }

pub fn refusal(message: Str) -> Refusal { Refusal { message } }
