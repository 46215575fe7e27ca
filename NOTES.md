# Notes

## Open questions about the spec
- **What is the true age of a steady value?** Nobody can tell a calm from the start of a freeze, so
  the age counts from when the value first appeared, even while the counter advances. The time
  since the source's last update is shown beside it.
- **May related instruments overrule a calm period?** They never get a source called frozen. But a
  steady source gives way to a spare that has moved away from it, and two moving instruments that
  agree can outvote it.
- **What do the files hold?** The spec doesn't say. Each is one JSON object, and the config names
  its fields.
- **How many is "several" good updates?** Three, unless the config asks for another number from 2 up.

## Rules that must always hold
1. A new date on an old reading never makes it younger, and never earns its source any trust.
2. Steady values aren't called frozen within their source's calm period.
3. A distrusted source needs several good updates to return, and any fault starts the count again.
4. Every reading that's shown carries its true age, whatever happens to the watcher or the date.
5. A reading is only called live if its source is trusted, and a trusted spare is never passed over
   for a distrusted source.
6. A source that has frozen, looped or gone quiet doesn't stay live, and the watcher says why.
