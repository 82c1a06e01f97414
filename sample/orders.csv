case,document,due,order,entered,new_due
1:27-cv-0101,Disclosures,2027-04-02,moved,2027-03-08,2027-04-16
3:27-cv-0202,Witness list,2027-03-29,vacated,2027-03-10,
3:27-cv-0202,Opposition,2027-03-14,accepted,2027-03-15,
