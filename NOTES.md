# Notes

## Open questions
- **What is being "passed over"?** Here it means that a tape which began to wait later gets a drive
  first. Counting every other tape's mount couldn't work: of ten tapes that wait for one drive, the
  last has to see nine go first, whatever the limit is.
- **Who may read what?** The spec has several people wanting one file, so the archive is shared.
  Anyone who can reach the server may join, add files to any experiment and read every file.
- **Does migration need the operators?** The spec has the service migrate and the operators advance
  the drives. So migration runs by itself, as if on a drive of its own, and operators advance the
  drives that read.
- **May files be deleted?** The spec doesn't ask for it, so they can't be, nor replaced.

## What must always hold
1. My file's disk copy is dropped only after its tape copy has been read back and found the same.
2. What I download is what was uploaded, byte for byte.
3. A file that several of us want is read from tape once, and stays until all of us are done.
4. Staging space is never overfilled.
5. The tape that I wait for is never passed over more than the allowed number of times.
6. An experiment stays together on one tape where it fits.
7. Only I and the operators can see or end my recall, and only operators advance the drives.
