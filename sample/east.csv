case,document,filed_at
1:27-cv-0101,Answer,2027-03-15T03:59:59Z
1:27-cv-0999,Answer,2027-03-15T01:12:00Z
