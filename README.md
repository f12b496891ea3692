# coldsurvey

Chooses whole dormant branches of a folder to send to cold storage.
