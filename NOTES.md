# Notes

## Open questions
- **Does an evicted mapping's port go straight to the flow that asked?** SPEC.md says that a full
  range evicts, and also that freed ports rest in quarantine. We take the safer reading: an evicted
  port rests like any other, so that a late reply to the old flow can't reach the new one. The
  request that caused the eviction is therefore refused, and told how long to wait. It's served at
  once only if the quarantine is 0.

## Rules that must always hold
1. Two live mappings never share an outer port and protocol.
2. A mapping with traffic inside its timeout is never evicted or expired.
3. When the range is full, the mapping evicted is the one that has been idle longest. If none has
   reached its timeout, the request is refused.
4. A freed port isn't offered until its full quarantine time has passed.
5. An abandoned offer's port is free again at once, and the device never hears of it.
6. A port isn't offered while the device may still have an entry for it.
