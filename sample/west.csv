case,document,filed_at
3:27-cv-0202,Opposition,2027-03-15T07:00:00Z
1:27-cv-0303,Reply,2027-03-15T02:30:00Z
1:27-cv-0101,Answer,2027-03-15T03:59:59Z
