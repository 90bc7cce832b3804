# Document Request Drop Box

An HTTP service that fits a guest's unsorted uploads to a checklist of requested documents, and says
what is still missing.
