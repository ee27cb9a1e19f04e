// A request that can't be carried out, with the message for the user.
pub data Refused { message: Text }
