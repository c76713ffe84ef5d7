# Notes

## Open questions about the spec
- **Who marks an actuator as failed?** The caller does. The package only lists suspects, since a bad sensor can make a good actuator look dead.
- **Can two axes have the same priority?** Yes. They share a shortfall by weighted least squares.
- **What counts as unused?** An actuator whose command is exactly its neutral value, or that is marked as failed.

## Rules that must always hold
1. No actuator is ever told to go past its limits.
2. An actuator that I marked as failed gets exactly its neutral value, until I say that it works.
3. A request that can be met is met. If it can't be, no axis gives up anything for one of lower priority.
4. The unmet part is my request, less what the commands are predicted to deliver.
5. An actuator's strength estimate never changes while it sits unused, unless I set it myself.
6. An actuator that weakens is found out, and its share moves to the rest.
7. A call that is refused changes nothing.
