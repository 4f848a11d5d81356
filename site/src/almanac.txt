furrows-313-817
rings-1007-848-749
honeycomb-81-991-308
shoal-378
basket-873
sunflower-188-353
furrows-1002-692
rings-470-605
honeycomb-306-870-839
shoal-392-226-630
basket-961
sunflower-248
furrows-762-695
rings-902-442
honeycomb-772-783
shoal-64-464-651
basket-796-71-563
sunflower-442
furrows-727
rings-724-897
honeycomb-722-591
shoal-318-566
basket-337-665-788
sunflower-316-883-332
furrows-495
rings-631
honeycomb-534-34
shoal-685-413
basket-814-54
sunflower-406-387-755
furrows-8-471-930
rings-731
honeycomb-41
shoal-256-239
basket-961-545
sunflower-557-848
furrows-885-996-595
rings-586-996-254
honeycomb-639
shoal-56
basket-729-273
sunflower-838-951
furrows-739-68
rings-911-22-97
honeycomb-832-26-178
shoal-765
basket-286
sunflower-184-621
furrows-965-860
rings-965-976
honeycomb-537-132-583
shoal-307-27-789
basket-297
sunflower-165
furrows-107-894
rings-847-971
honeycomb-175-15
shoal-480-283-453
basket-28-816-196
sunflower-984
furrows-364
rings-946-56
honeycomb-703-916
shoal-460-370
basket-665-392-216
sunflower-143-928-844
furrows-654
rings-689
honeycomb-711-738
shoal-693-848
basket-583-799
sunflower-786-571-74
furrows-570-705-316
rings-785
honeycomb-913
shoal-53-229
basket-454-420
sunflower-926-952
furrows-18-713-697
rings-675-24-279
honeycomb-405
shoal-173
basket-780-217
sunflower-60-641
furrows-780-513
rings-556-96-378
honeycomb-16-27-520
shoal-742
basket-892
sunflower-245-122
furrows-272-672
rings-985-808
honeycomb-535-413-812
shoal-29-38-939
basket-365
sunflower-627
furrows-781-353
rings-201-470
honeycomb-20-324
shoal-224-472-767
basket-743-628-350
sunflower-24
furrows-676
rings-957-201
honeycomb-887-473
shoal-284-15
basket-386-283-822
sunflower-607-592-912
furrows-230
rings-862
honeycomb-981-954
shoal-266-966
basket-277-957
sunflower-611-939-240
furrows-684-20-450
rings-801
honeycomb-833
shoal-130-436
basket-822-346
sunflower-846-918
furrows-513-724-719
rings-832-260-953
honeycomb-797
shoal-269
basket-464-815
sunflower-453-625
furrows-329-396
rings-292-789-984
honeycomb-23-141-773
shoal-297
basket-313
sunflower-796-637
furrows-946-647
rings-339-837
honeycomb-574-253-548
shoal-53-799-432
basket-758
sunflower-14
furrows-217-801
rings-853-328
honeycomb-599-778
shoal-379-352-13
basket-371-900-66
sunflower-547
furrows-886
rings-627-804
honeycomb-288-87
shoal-868-624
basket-851-270-156
sunflower-590-32-167
furrows-775
rings-756
honeycomb-233-852
shoal-772-825
basket-372-941
sunflower-232-98-9
furrows-109-500-519
rings-741
honeycomb-583
shoal-372-148
basket-256-182
sunflower-986-32
furrows-899-111-814
rings-815-628-738
honeycomb-412
shoal-421
basket-213-176
sunflower-509-1007
furrows-17-63
rings-41-115-669
honeycomb-242-949-305
shoal-187
basket-567
sunflower-262-45
furrows-154-3
rings-716-663
honeycomb-625-245-812
shoal-651-125-116
basket-337
sunflower-569
furrows-780-757
rings-934-627
honeycomb-725-326
shoal-383-497-896
basket-382-29-398
sunflower-335
furrows-896
rings-783-807
honeycomb-881-862
shoal-168-197
basket-536-223-944
sunflower-574-185-385
furrows-585
rings-698
honeycomb-449-425
shoal-120-262
basket-217-724
sunflower-943-282-456
furrows-650-50-561
rings-557
honeycomb-453
shoal-640-561
basket-24-392
sunflower-115-776
furrows-503-712-834
rings-372-911-260
honeycomb-407
shoal-680
basket-121-722
sunflower-169-628
furrows-585-234
rings-821-728-843
honeycomb-1000-716-353
shoal-492
basket-435
sunflower-556-870
furrows-509-481
rings-529-464
honeycomb-872-796-821
shoal-6-553-740
basket-977
sunflower-456
furrows-470-540
rings-389-980
honeycomb-833-624
shoal-301-126-353
basket-753-630-346
sunflower-40
furrows-118
rings-536-754
honeycomb-232-121
shoal-328-170
basket-98-565-293
sunflower-578-462-34
furrows-463
rings-69
honeycomb-769-327
shoal-338-671
basket-14-380
sunflower-582-360-82
furrows-919-697-308
rings-790
honeycomb-305
shoal-561-277
basket-304-679
sunflower-212-963
furrows-728-211-666
rings-286-262-876
honeycomb-937
shoal-444
basket-788-943
sunflower-629-257
furrows-969-605
rings-891-703-533
honeycomb-396-985-769
shoal-304
basket-561
sunflower-725-174
furrows-830-624
rings-618-747
honeycomb-203-473-199
shoal-441-284-640
basket-964
sunflower-310
furrows-160-744
rings-476-309
honeycomb-288-219
shoal-921-67-954
basket-925-448-906
sunflower-245
furrows-276
rings-646-706
honeycomb-967-1003
shoal-920-606
basket-398-179-380
sunflower-724-784-938
furrows-337
rings-248
honeycomb-699-223
shoal-900-798
basket-119-238
sunflower-686-891-70
furrows-469-341-851
rings-205
honeycomb-984
shoal-922-844
basket-760-706
sunflower-484-28
furrows-361-111-501
rings-688-98-921
honeycomb-790
shoal-802
basket-928-92
sunflower-602-867
furrows-496-302
rings-898-432-198
honeycomb-28-24-15
shoal-635
basket-416
sunflower-639-930
furrows-162-726
rings-287-20
honeycomb-214-156-264
shoal-601-125-903
basket-905
sunflower-530
furrows-859-213
rings-813-972
honeycomb-579-789
shoal-413-657-964
basket-965-191-174
sunflower-244
furrows-232
rings-619-825
honeycomb-965-232
shoal-501-88
basket-773-509-331
sunflower-704-953-495
furrows-714
rings-545
honeycomb-768-996
shoal-305-253
basket-660-50
sunflower-101-272-841
furrows-382-704-687
rings-637
honeycomb-429
shoal-479-4
basket-613-160
sunflower-563-789
furrows-599-663-967
rings-275-540-573
honeycomb-381
shoal-505
basket-609-1001
sunflower-997-963
furrows-624-121
rings-79-761-422
honeycomb-841-856-392
shoal-153
basket-640
sunflower-845-299
furrows-25-918
rings-200-385
honeycomb-964-576-65
shoal-416-879-952
basket-608
sunflower-408
furrows-596-460
rings-698-101
honeycomb-697-949
shoal-43-688-971
basket-64-423-755
sunflower-825
furrows-755
rings-298-608
honeycomb-1001-252
shoal-719-858
basket-993-822-79
sunflower-156-967-808
furrows-203
rings-872
honeycomb-711-837
shoal-469-723
basket-30-36
sunflower-244-48-327
furrows-268-864-764
rings-713
honeycomb-960
shoal-824-473
basket-318-727
sunflower-113-478
furrows-196-755-253
rings-266-780-762
honeycomb-431
shoal-141
basket-94-749
sunflower-777-150
