# Notes

## Open questions
- **Is an upload that was never attached an orphan?** No application has linked it, so none has let
  go of it. It's kept, and listed as `unattached`, until an operator sets it aside by hand.
- **How many dropped references are suspicious?** We chose more than 10% of the application's links.
  So an application with fewer than ten links has every drop reviewed.
- **How long is the grace period?** We chose 30 days.
- **What if an inventory lists a stored file that the application never attached?** The application
  evidently uses the file, so the link is adopted and reported. Only a reference to a file that's
  unknown or purged is called dangling.
- **Who are the callers?** The spec names users, applications and operators, but no way to sign in.
  Each has a bearer token from the server's settings.

## Rules that always hold
1. An unfinished inventory never condemns a file.
2. An inventory never drops a link that it listed, or one that was attached after it began.
3. A file is an orphan only when every application that linked it has let go.
4. An inventory that drops suspiciously many references drops none until an operator approves it.
5. A file's contents are deleted only by an operator, and only once it has been an orphan for the
   whole grace period.
6. One application can't make or drop another's links, and one user can't see another's files.
