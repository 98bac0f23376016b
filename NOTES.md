# Notes

## Open questions about the spec
- **Does the primary take command back when it returns?** The spec doesn't say. Here it doesn't:
  whoever is in command stays there, since each handover leaves the tank unattended for a moment.
- **What happens when the witness is down?** The controller in command carries on. If that one dies
  too, nobody takes over and the beer may overheat, because the spec puts the vote first.
- **What survives a crash?** Each node has a small disk, which is written before the node sends
  anything and is never lost. Nodes don't lie, and the network doesn't alter messages.

## Rules that must always hold
1. A controller never takes command without the witness's vote, however long its partner has been
   silent.
2. The witness never gives one epoch to both controllers, and its epochs only go up, even across
   restarts.
3. Every valve order carries its sender's epoch, and a valve that has seen a newer epoch refuses
   every older one, even across restarts.
4. When the controller in command dies and the others can still reach each other, its partner takes
   over, and the beer doesn't overheat.
5. The same command line always gives the same run.
