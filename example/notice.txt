Subject: Changes to your {{plan}} plan

Dear {{name}},

The terms of your {{plan}} plan change on the first of next month.
You can read them at https://shop.example/terms.

The Corner Shop
