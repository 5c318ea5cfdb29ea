// The choir that the page is showing.
import ../rules/network { Network }
import ../rules/sample

pub var choir = sample.choir()
pub live invitations = Network(@choir)
