date,client,hours,kind,description
2026-10-14,birch,6,,Autumn newsletter
2026-11-09,birch,2:30,,Shop page fixes
2026-11-18,acme,6,,Kickoff and site audit
2026-12-03,acme,9:30,design,Brand refresh
2026-12-08,cove,4,,Winter menu
2026-12-10,birch,1,,Holiday opening hours
2026-12-15,acme,7.5,,Product pages
2027-01-05,acme,8,,Catalog import
2027-01-08,acme,7:45,design,Spring campaign concepts
2027-01-12,cove,3:15,,Handover
2027-01-13,acme,6:30,,Checkout fixes
2027-01-14,birch,1:30,,January sale banner
2027-01-19,acme,8,,Search filters
2027-01-22,acme,5:20,design,Spring campaign artwork
2027-01-27,acme,2.5,,Launch support
2027-01-28,acme,1:10,design,Social media crops
