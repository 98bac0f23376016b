// What can be done to the nodes and their links during a run.
import ./protocol { Node, Time }

pub type Fault =
  | crash(Node)
  | restart(Node)
  | cut(Node, Node)
  | mend(Node, Node)
  | isolate(Node)  // cuts all of its links
  | rejoin(Node)   // mends all of its links

pub data Scheduled { at: Time, fault: Fault }
