# mediarepair
A partly reliable transport for live sound and pictures. It resends a lost packet only when it can still arrive in time, and the frames that depend on it justify the cost.
