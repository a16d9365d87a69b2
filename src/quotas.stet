// How much the server will take on. Tests pass smaller numbers.
pub data Quotas {
  subscribers: Size = 100_000,  // including those that left in the last few minutes
  subscriptions: Size = 200_000,
  subscriptions_each: Size = 1000,
  saves: Size = 1000,  // reports and watches that are waiting for the disk
}
