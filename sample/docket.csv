case,zone,document,due
1:27-cv-0101,America/New_York,Answer,2027-03-14
1:27-cv-0101,America/New_York,Disclosures,2027-04-02
3:27-cv-0202,America/Los_Angeles,Opposition,2027-03-14
3:27-cv-0202,America/Los_Angeles,Witness list,2027-03-29
1:27-cv-0303,Pacific/Guam,Reply,2027-03-15
