zone,offset,from,until
America/New_York,-05:00,2026-11-01T06:00:00Z,2027-03-14T07:00:00Z
America/New_York,-04:00,,2027-11-07T06:00:00Z
America/New_York,-05:00,,2028-03-12T07:00:00Z
America/Los_Angeles,-08:00,2026-11-01T09:00:00Z,2027-03-14T10:00:00Z
America/Los_Angeles,-07:00,,2027-11-07T09:00:00Z
America/Los_Angeles,-08:00,,2028-03-12T10:00:00Z
Pacific/Guam,+10:00,,
